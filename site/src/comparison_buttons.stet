// What can be done with a comparison. Each button sends the version that the person saw.
import calls { Seen }
import widgets/dialog
import ../../src/comparisons { Comparison, Disagreement, Entry, Rival, Version }
import ./equation { as_text, Equation }

pub view ComparisonButtons(entry: Entry) {
  live decision = calls.deciding_on(entry.version)
  live name = as_text(entry.comparison)
  var is_choosing = false

  fn set_aside() {
    if entry.status is :confirmed {
      detail = "Recipes will no longer be converted through it, on anyone's trip."
      if not await dialog.confirm("Set aside {@name}?", detail: detail, accept: "Set it aside") {
        return
      }
    }

    await Server.comparisons.set_aside(@decision.seen)
  }

  <div class="row buttons">
    if entry.may_decide and entry.status != :confirmed {
      if entry.verdict is :disagrees(disagreement) {
        <button class="small" aria-label="Resolve {@name}" on.click={@is_choosing = true}>
          "Resolve…"
        </button>
        if @is_choosing {
          <ReplaceDialog
            comparison={entry.comparison}
            disagreement={disagreement}
            on.replace={
              await Server.comparisons.replace(@decision.seen, value)
              @is_choosing = false
            }
            on.close={@is_choosing = false}
          />
        }
      } else {
        <button
          class="small"
          class.primary={entry.status is :waiting}
          aria-label="Confirm {@name}"
          on.click={await Server.comparisons.confirm(@decision.seen)}
        >
          "Confirm"
        </button>
      }
    }
    if entry.may_decide and entry.status != :set_aside {
      <button class="small ghost" aria-label="Set aside {@name}" on.click={await set_aside()}>
        "Set aside"
      </button>
    }
    if entry.may_delete {
      <button
        class="small ghost"
        aria-label="Delete {@name}"
        on.click={
          if await dialog.confirm("Delete {@name}?", accept: "Delete", is_destructive: true) {
            await Server.comparisons.delete(@decision.seen)
          }
        }
      >
        "Delete"
      </button>
    }
  </div>
}

view ReplaceDialog(
  comparison: Comparison,
  disagreement: Disagreement,
  on.replace: Seen<Version>,
  on.close,
) {
  <dialog.Dialog aria-label="Which one is wrong?" class="roomy" on.close={on.close()}>
    <div class="stack">
      <h2>"Which one is wrong?"</h2>
      <p><Equation comparison={comparison}/></p>
      <p class="muted">
        "The confirmed comparisons below make it {disagreement.expected}, not {comparison.poured_count}. To confirm this one, choose which of them it replaces."
      </p>
      <ul class="list">
        for rival in disagreement.chain key rival.version.id {
          <RivalRow rival={rival} on.replace={await on.replace(value)}/>
        }
      </ul>
      <button autofocus on.click={on.close()}>"Leave it for now"</button>
    </div>
  </dialog.Dialog>
}

view RivalRow(rival: Rival, on.replace: Seen<Version>) {
  live decision = calls.deciding_on(rival.version)

  <li>
    <div><Equation comparison={rival.comparison}/></div>
    <button
      class="small"
      aria-label="Replace {as_text(rival.comparison)}"
      on.click={await on.replace(@decision.seen)}
    >
      "Replace"
    </button>
  </li>
}
