// The proofs compare the ledger's figures with each other. This compares them with a real packet of
// seed, through tests, slips of the pen, losses and stocktakes in any order.
import calls { Seen }
import random
import tasks
import server/scenarios { move_clock }
import ../share/stock { SomeSeeds }
import ./account { signed_in }
import ./batch_record
import ./batches
import ./garden { correction, counts, enter, kangaroo_paw, recount, seen_as, sowing_of }
import ./main { play }
import ./records { Pretreatment, Sowing }
import ./trials { Progress }

// A test that's old enough for a recount to find more seeds than the ledger has.
fn week_old(seeds: SomeSeeds, pretreatment: Pretreatment = "Smoke") -> Sowing {
  sowing_of(seeds, pretreatment, "2027-02-22")
}

type Step = sow | record_by_mistake | strike_out_a_mistake | recount | spill_and_recount

test "the ledger never has more seeds than the packet, and agrees once its mistakes are struck out" (
  seed: u64,
) with scenarios {
  set_time_limit(2m)
  play(() => {
    (paw, curator) = (enter(received: 300), signed_in("admin"))
    var in_packet = 300, in_dishes = 0, mistakes = List<Seen<Progress>>(), dice = random.new(seed)
    for _ in 0..25 {
      seeds = 1 + dice.below(40)
      sowing = Server.trials.sow(paw, week_old(seeds))
      is_spare = counts(curator, paw).1 - seeds >= kangaroo_paw.reserve
      step = Step.all[dice.below(Step.all.size)]
      match step {
        :sow if is_spare => {
          _ = curator.send(sowing)
          in_packet -= seeds
          in_dishes += seeds
          expect in_packet >= kangaroo_paw.reserve
        }
        :record_by_mistake if is_spare => mistakes.push(seen_as(curator.send(sowing), :growing))
        :sow | :record_by_mistake => expect curator.send(sowing) fails e and e.kind is :invalid
        :strike_out_a_mistake => if not mistakes.is_empty() {
          mistake = mistakes.remove(dice.below(mistakes.size))
          curator.send(Server.trials.strike_out(mistake, "Wrong batch"))
        }
        :recount | :spill_and_recount => {
          if step is :spill_and_recount { in_packet -= min(seeds, in_packet) }
          recount(curator, paw, in_packet)
        }
      }

      expect counts(curator, paw).1 <= in_packet
    }

    for mistake in mistakes {
      curator.send(Server.trials.strike_out(mistake, "Wrong batch"))
    }

    expect counts(curator, paw) == (in_packet + in_dishes, in_packet, in_dishes)
  })
}

// The seeds of a test that was recorded on that day of the run, and hasn't yet been sown.
data Pinch { day: Int, seeds: Int }

test "the reserve stays in the packet, if each test's seeds are taken out within a week" (seed: u64)
    with scenarios {
  set_time_limit(2m)
  play(() => {
    paw = enter(received: 220)
    var curator = signed_in("admin")
    var in_packet = 220, waiting = List<Pinch>(), day = 0, dice = random.new(seed)
    for _ in 0..25 {
      batch = curator.send(Server.batch_record.get(paw))
      match dice.below(3) {
        0 => {
          seeds = 1 + dice.below(60)
          reply = curator.post_call(Server.trials.sow(paw, sowing_of(seeds, on: "{batch.today}")))
          expect reply.status() == if seeds <= batch.outlook.spare { 200 } else { 400 }
          if reply.status() == 200 { waiting.push(Pinch { day, seeds }) }
        }
        1 => {
          // The curator counts all that's in the packet.
          counting = Server.batches.recount(paw, Seen.of(batch.stock), in_packet, "Stocktake")
          expect curator.post_call(counting).status() == if waiting.is_empty() { 200 } else { 400 }
        }
        else => {
          days = 1 + dice.below(3)
          move_clock(24h * days)
          day += days
          curator = signed_in("admin")  // A run can outlast a session.
          left = waiting.filter(it => day - it.day < 7 and dice.below(4) > 0)
          in_packet -= waiting.sum(it => it.seeds) - left.sum(it => it.seeds)
          waiting = left
        }
      }

      expect counts(curator, paw).1 == in_packet - waiting.sum(it => it.seeds)
      expect in_packet >= kangaroo_paw.reserve
    }
  })
}

// A test as it's recorded, and how many seeds are really in its dish.
data Slip { id: Text, sowing: Sowing, in_dish: Int }

type Mishap =
  | wrong_pretreatment
  | too_many
  | too_few_and_recount
  | never_sown
  | recount
  | correction

// What should have been recorded. Its note always differs, so a test can be corrected again.
fn Slip.mended(self) -> Sowing {
  seeds = if @in_dish > 0 { @in_dish } else { @sowing.seeds }
  Sowing { ..week_old(seeds), note: "Was {@id}" }
}

test "a correction never lets anyone sow the packet's reserve, and brings the ledger into line" (
  seed: u64,
) with scenarios {
  set_time_limit(2m)
  play(() => {
    (paw, curator) = (enter(received: 250), signed_in("admin"))
    var in_packet = 250, slips = List<Slip>(), dice = random.new(seed)
    for _ in 0..25 {
      mishap = if dice.below(3) == 0 {
        Mishap.correction
      } else {
        Mishap.all[dice.below(Mishap.all.size)]
      }

      spare = max(0, counts(curator, paw).1 - kangaroo_paw.reserve)
      seeds = 6 + dice.below(20)
      if mishap is :correction and not slips.is_empty() {
        // Meanwhile someone wants one seed more than can be spared.
        (at, greedy) = (dice.below(slips.size), week_old(spare + 1))
        slip = copy slips[at]
        replies = tasks.map_index(2, i => match i {
          0 => curator.post_call(correction(slip.id, slip.mended()))
          else => curator.post_call(Server.trials.sow(paw, greedy))
        })

        if replies[1].status() == 200 {
          in_packet -= greedy.seeds
          slips.push(Slip { id: replies[1].text_at(""), sowing: greedy, in_dish: greedy.seeds })
        }

        expect in_packet >= kangaroo_paw.reserve and replies[0].status() == 200
        slips[at] = Slip { ..slip, id: replies[0].text_at(""), sowing: slip.mended() }
      } else if mishap is not :correction | :recount and seeds + 5 <= spare {
        (sowing, in_dish) = match mishap {
          :too_many => (week_old(seeds + 5), seeds)
          :too_few_and_recount => (week_old(seeds - 5), seeds)
          :never_sown => (week_old(seeds), 0)
          else => (week_old(seeds, "Heat"), seeds)
        }

        slips.push(Slip { id: curator.send(Server.trials.sow(paw, sowing)), sowing, in_dish })
        in_packet -= in_dish
      }

      if mishap is :recount | :too_few_and_recount { recount(curator, paw, in_packet) }

      expect counts(curator, paw).1 <= in_packet
    }

    for slip in slips {
      if slip.in_dish > 0 {
        _ = curator.send(correction(slip.id, slip.mended()))
      } else {
        seen = seen_as(slip.id, :growing)
        curator.send(Server.trials.strike_out(seen, "Wrong batch"))
      }
    }

    expect counts(curator, paw) == (250, in_packet, 250 - in_packet)
  })
}
