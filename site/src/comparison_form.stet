// The form that records a comparison, which reads as a sentence.
import widgets/toasts
import ../../share/vessel { Vessel }
import ../../src/comparisons
import ./layout { Field }

// `suggested` is the id of a vessel to start with.
pub view ComparisonForm(vessels: [Vessel], suggested: Str) {
  // allow(unchecked-edit): It only adds, and the vessel that it starts with is a suggestion.
  <form
    class="card"
    on.submit={
      _ = await Server.comparisons.record(form)
      form.reset()
      toasts.show("Recorded. It will be used once the head cook confirms it.", kind: :success)
    }
  >
    <hgroup>
      <h2>"Record a comparison"</h2>
      <p class="muted">"Pour one into the other, and count. Fractions such as 4 1/2 are fine."</p>
    </hgroup>
    <div class="pair">
      <Field label="How many" name="poured_count" placeholder="5" autocomplete="off" required/>
      <VesselSelect label="Of this vessel" name="poured" vessels={vessels} value={suggested}/>
    </div>
    <div class="pair">
      <Field label="Fill" name="filled_count" value="1" autocomplete="off" required/>
      <VesselSelect label="Of this one" name="filled" vessels={vessels}/>
    </div>
    <Field label="Note" name="note" placeholder="With water, level with the rim"/>
    <button class="primary">"Record it"</button>
  </form>
}

view VesselSelect(label: Str, vessels: [Vessel], ...select) {
  <div>
    <label>
      {label}
      <select required ...>
        <option value="">"Choose…"</option>
        for vessel in vessels { <option value={vessel.id}>{vessel.details.name}</option> }
      </select>
    </label>
  </div>
}
