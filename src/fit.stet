// Weighted least squares: finds the positions that best agree with measured differences.
//
// There are two methods, whose answers differ only by rounding errors. `removal` is direct, with no
// convergence to wait for. But it would take minutes where the differences reach far, so there it
// gives up, and leaves the job to `descent`.
import ./descent
import ./difference { Difference }
import ./removal

// Each connected set of nodes has an arbitrary zero, so only compare positions within one.
pub fn positions(node_count: Size, differences: [Difference]) -> List<F64> {
  removal.positions(node_count, differences) else descent.positions(node_count, differences)
}
