// The choice of how many circuits a distro has.
import ../rules/devices { CircuitCount, circuit_counts }

pub view CircuitsField(count: CircuitCount, on.choose: CircuitCount) {
  <label>
    "Circuits"
    <select value={count} on.change={on.choose(value)}>
      for choice in circuit_counts { <option value={choice}>"{choice}"</option> }
    </select>
  </label>
}
