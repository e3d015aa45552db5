// What a curator can do to a batch.
import calls { Seen }
import icons { Icon }
import widgets/dialog
import widgets/menus
import ../../share/stock { Stock }
import ../../src/batch_record { BatchRecord }
import ../../src/batches
import ./layout { Field }
import ./wording

pub view CuratorMenu(batch: BatchRecord) {
  var recounting: Stock? = none

  <menus.Menu>
    view label() { "Manage"<Icon name={icons.chevron_down}/> }
    <menus.MenuLink href="/batches/{batch.id}/edit">"Edit details"</menus.MenuLink>
    <menus.MenuItem on.click={@recounting = batch.stock}>"Recount seeds"</menus.MenuItem>
  </menus.Menu>
  if @recounting is some(stock) {
    <RecountDialog id={batch.id} stock={stock} on.close={@recounting = none}/>
  }
}

// `stock` is as it was when the dialog opened, so the server refuses if a test has drawn on it
// since.
view RecountDialog(id: Text, stock: Stock, on.close) {
  <dialog.AlertDialog aria-label="Recount seeds" on.close={on.close()}>
    <form
      on.submit={
        await Server.batches.recount(id, Seen.of(stock), form)
        on.close()
      }
    >
      <hgroup>
        <h2>"Recount seeds"</h2>
        <p>
          "The ledger has {wording.seeds(stock.stored)} stored. Any difference corrects the number received too."
        </p>
      </hgroup>
      <Field
        label="Seeds in the packet"
        hint="Include the reserve."
        name="stored"
        inputmode="numeric"
        required
        autofocus
      />
      <Field label="Why does it differ?" name="reason" autocomplete="off" required/>
      <footer>
        <button class="primary">"Save count"</button>
        <button type="button" on.click={on.close()}>"Cancel"</button>
      </footer>
    </form>
  </dialog.AlertDialog>
}
