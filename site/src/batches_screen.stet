// Every batch in the store.
import ../../src/batches
import ./layout { Layout }

view BatchesScreen() at "/" in Layout {
  live all = await Server.batches.list()

  <button on.click={Server.sign_out("/")}>"Sign out"</button>
  <ul class="list">
    for batch in @all {
      <li>"{batch.details.number}: {batch.stock.stored} seeds"</li>
    }
  </ul>
}
