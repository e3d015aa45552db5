// What a curator can do to a batch.
import calls
import calls { Seen }
import icons { Icon }
import locale
import widgets/dialog
import widgets/menus
import ../../share/stock { Stock }
import ../../src/batch_record { BatchRecord, ListedTrial }
import ../../src/batches
import ./layout { Field }
import ./wording

pub view CuratorMenu(batch: BatchRecord) {
  var recounting: Stock? = none
  live decision = calls.deciding_on(batch.standing)

  action retire() {
    skip if running

    detail = "It will take no more tests and give no more warnings. Its records stay, and you can bring it back."
    if await dialog.confirm(
      "Retire batch {batch.details.number}?",
      detail: detail,
      accept: "Retire",
    ) {
      await Server.batches.set_retired(batch.id, @decision.seen, true)
    }
  }

  action restore() {
    skip if running

    await Server.batches.set_retired(batch.id, @decision.seen, false)
  }

  <menus.Menu>
    view label() { "Manage"<Icon name={icons.chevron_down}/> }
    <menus.MenuLink href="/batches/{batch.id}/edit">"Edit details"</menus.MenuLink>
    <menus.MenuItem on.click={@recounting = batch.stock}>"Recount seeds"</menus.MenuItem>
    if batch.standing is not :replaced(_) {
      <menus.MenuLink href="/new-batch?replaces={batch.id}">
        "Enter a fresh collection"
      </menus.MenuLink>
    }
    if batch.standing is :in_use {
      <menus.MenuItem on.click={retire()}>"Retire batch"</menus.MenuItem>
    } else {
      <menus.MenuItem on.click={restore()}>"Bring back into use"</menus.MenuItem>
    }
  </menus.Menu>
  if @recounting is some(stock) {
    <RecountDialog
      id={batch.id}
      stock={stock}
      set_aside={batch.set_aside}
      on.close={@recounting = none}
    />
  }
}

// `stock` is as it was when the dialog opened, so the server refuses if a test has drawn on it
// since.
view RecountDialog(id: Text, stock: Stock, set_aside: List<ListedTrial>, on.close) {
  <dialog.AlertDialog aria-label="Recount seeds" on.close={on.close()}>
    <form
      on.submit={
        // allow(unchecked-edit): No refresh changes `stock`.
        await Server.batches.recount(id, Seen.of(stock), form)
        on.close()
      }
    >
      <hgroup>
        <h2>"Recount seeds"</h2>
        <p>
          "The ledger has {wording.seeds(stock.stored)} stored. Any difference corrects the number received too."
        </p>
      </hgroup>
      if not set_aside.is_empty() { <SetAside trials={set_aside}/> }
      <Field
        label="Seeds in the packet"
        hint="Include the reserve."
        name="stored"
        inputmode="numeric"
        required
        autofocus
      />
      <Field label="Why does it differ?" name="reason" autocomplete="off" required/>
      <footer>
        <button class="primary">"Save count"</button>
        <button type="button" on.click={on.close()}>"Cancel"</button>
      </footer>
    </form>
  </dialog.AlertDialog>
}

view SetAside(trials: List<ListedTrial>) {
  <div class="alert warning">
    <Icon name={icons.sprout}/>
    <div>
      <p>"These tests may not have taken their seeds yet. Leave their seeds out of your count."</p>
      <ul>
        for trial in trials key trial.progress.id {
          <li>
            "{trial.sown_by} sowed {wording.seeds(trial.sowing.seeds)} on {locale.date(trial.sowing.sown_on)}."
          </li>
        }
      </ul>
    </div>
  </div>
}
