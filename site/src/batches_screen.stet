// Every batch in the store.
import ../../src/batches
import ./layout { Shell }

view BatchesScreen() at "/" in Shell {
  live all = await Server.batches.list()

  <ul class="list">
    for batch in @all {
      <li>"{batch.details.number}: {batch.stock.stored} seeds"</li>
    }
  </ul>
}
