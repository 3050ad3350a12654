// The fields with which a form chooses a molecule and a method.
import ../rules/lab { MethodId, MoleculeId }
import ../state

pub view CalculationFields(edit molecule: MoleculeId?, edit method: MethodId?) {
  <label>
    "Molecule"
    <select aria-label="Molecule" value={edit @molecule}>
      <option value="">"Choose…"</option>
      for it in state.lab.molecules { <option value="{Int(it.id)}">{it.name}</option> }
    </select>
  </label>
  <label>
    "Method"
    <select aria-label="Method" value={edit @method}>
      <option value="">"Choose…"</option>
      for it in state.lab.methods { <option value="{Int(it.id)}">{it.name}</option> }
    </select>
  </label>
}
