// The dialogs that add a vessel and edit one.
import editing { Draft }
import widgets/dialog
import ../../share/vessel { Color, Kind, Vessel, VesselDetails }
import ../../src/vessels
import ./drawing { Drawing }
import ./layout { Field }

pub view NewVesselDialog(on.close) {
  var draft = Draft<VesselDetails>.blank().preset((edit new) => {
    new.kind.set(:bowl)
    new.color.set(:blue)
  })

  <dialog.Dialog aria-label="New vessel" on.close={on.close()}>
    <form
      edits={edit @draft}
      key={1}
      on.submit={
        _ = await Server.vessels.add(form)
        await on.close()
      }
    >
      <h2>"New vessel"</h2>
      <VesselFields details={edit @draft}/>
      <footer>
        <button type="button" on.click={on.close()}>"Cancel"</button>
        <button class="primary">"Add it"</button>
      </footer>
    </form>
  </dialog.Dialog>
}

pub view EditVesselDialog(vessel: Vessel, on.close) {
  var draft = Draft.of(vessel.details)

  <dialog.Dialog aria-label="Edit vessel" on.close={on.close()}>
    <form
      edits={edit @draft}
      key={vessel.id}
      on.submit={
        await Server.vessels.update(vessel.id, form)
        await on.close()
      }
    >
      <h2>"Edit vessel"</h2>
      <VesselFields details={edit @draft}/>
      <footer>
        <button type="button" on.click={on.close()}>"Cancel"</button>
        <button class="primary">"Save"</button>
      </footer>
    </form>
  </dialog.Dialog>
}

view VesselFields(edit details: Draft<VesselDetails>) {
  <Field label="Name" placeholder="Blue bowl" value={edit @details.name} required autofocus/>
  <fieldset class="kinds">
    <legend>"Kind"</legend>
    for kind in Kind.all {
      <label>
        <input type="radio" value={kind.name} checked={edit @details.kind}/>
        <Drawing kind={kind} color={@details.color.value() else :blue}/>
        {kind.label}
      </label>
    }
  </fieldset>
  <fieldset class="colors">
    <legend>"Color"</legend>
    for color in Color.all {
      <input
        type="radio"
        aria-label={color.label}
        data-tip={color.label}
        style.background={color.paint}
        value={color.name}
        checked={edit @details.color}
      />
    }
  </fieldset>
  <Field label="How to recognize it" placeholder="Chipped at the rim" value={edit @details.note}/>
}
