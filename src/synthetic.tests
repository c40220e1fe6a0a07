// Curves for the other tests.
import ./export { Sample }

// Returns a row a minute, from 300 K.
pub fn ramp(heat_flows: [F64], rate: F64 = 10.0) -> List<Sample> {
  List.filled_by(heat_flows.size, i => Sample {
    line: i + 1,
    seconds: 60.0 * F64(i),
    kelvin: 300.0 + rate * F64(i),
    heat_flow: heat_flows[i],
  })
}
