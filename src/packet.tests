// The proofs compare the ledger's figures with each other. This compares them with a real packet of
// seed, through tests, slips of the pen, losses and stocktakes in any order.
import calls { Seen }
import random
import server/scenarios
import ./account { signed_in }
import ./batch_record
import ./batches
import ./garden { counts, enter, kangaroo_paw, sowing_of }
import ./main { play }
import ./trials { Progress }

type Step = sow | record_by_mistake | strike_out_a_mistake | recount | spill_and_recount

test "the ledger never has more seeds than the packet, and agrees once its mistakes are struck out" (
  seed: u64,
) with scenarios {
  set_time_limit(2m)
  play(() => {
    (paw, curator) = (enter(received: 300), signed_in("admin"))
    var in_packet = 300, in_dishes = 0, mistakes = List<Seen<Progress>>(), dice = random.new(seed)
    for _ in 0..25 {
      seeds = 1 + dice.below(40)
      stock = curator.send(Server.batch_record.get(paw)).stock
      sowing = Server.trials.sow(paw, sowing_of(seeds))
      is_spare = stock.stored - seeds >= kangaroo_paw.reserve
      step = Step.all[dice.below(Step.all.size)]
      match step {
        :sow if is_spare => {
          _ = curator.send(sowing)
          in_packet -= seeds
          in_dishes += seeds
          expect in_packet >= kangaroo_paw.reserve
        }
        :record_by_mistake if is_spare =>
          mistakes.push(Seen.of(Progress { id: curator.send(sowing), outcome: :growing }))
        :sow | :record_by_mistake => expect curator.send(sowing) fails e and e.kind is :invalid
        :strike_out_a_mistake => if not mistakes.is_empty() {
          mistake = mistakes.remove(dice.below(mistakes.size))
          curator.send(Server.trials.strike_out(mistake, "Wrong batch"))
        }
        :recount | :spill_and_recount => {
          if step is :spill_and_recount { in_packet -= min(seeds, in_packet) }
          curator.send(Server.batches.recount(paw, Seen.of(stock), in_packet, "Stocktake"))
        }
      }

      expect counts(curator, paw).1 <= in_packet
    }

    for mistake in mistakes {
      curator.send(Server.trials.strike_out(mistake, "Wrong batch"))
    }

    expect counts(curator, paw) == (in_packet + in_dishes, in_packet, in_dishes)
  })
}
