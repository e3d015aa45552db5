// How the store works, for someone who is new to it, and the list of pretreatments.
import ../../share/thresholds {
  comfortable_test_count, days_before_count, decline_points, fading_percent_of_best,
  months_to_check, poor_percent, seeds_to_judge, weeks_to_sprout,
}
import ../../src/account
import ../../src/pretreatments
import ./layout { Field, Shell }

view GuideScreen() at "/guide" in Shell {
  live me = await Server.account.me()
  live names = await Server.pretreatments.list()

  <title>"Guide"</title>
  <header>
    <hgroup><h1>"Guide"</h1><p>"How to run a test, and how its result is judged."</p></hgroup>
  </header>
  <div class="columns guide">
    <div class="stack wide">
      <Steps/>
      <Judging/>
      <Falls/>
    </div>
    <div class="card stack">
      <h2>"Pretreatments"</h2>
      <ul class="list pretreatments">
        for name in @names key name { <li>{name}</li> }
      </ul>
      if @me.role is :curator {
        <PretreatmentForm/>
      } else {
        <p class="muted">"If yours isn't here, ask the curator to add it."</p>
      }
    </div>
  </div>
}

view Steps() {
  <div class="card stack">
    <h2>"Running a test"</h2>
    <ol>
      <li>"Pick a batch from "<a href="/">"today's list"</a>"."</li>
      <li>
        <strong>"Record the test before you open the packet."</strong>
        " That sets the seeds aside for you, and keeps anyone from dipping into the reserve."
      </li>
      <li>"Repeat the pretreatment that's suggested, unless the curator has asked for another."</li>
      <li>
        "After about {weeks_to_sprout} weeks, count what has sprouted and enter the result. Anyone can, though not in the first {days_before_count} days."
      </li>
      <li>
        "If you recorded something wrongly, open the test and choose Fix details. Strike it out only if it never happened."
      </li>
    </ol>
  </div>
}

view Judging() {
  <div class="card stack">
    <h2>"What the results mean"</h2>
    <p>
      <strong>"Like is only compared with like."</strong>
      " Seed that sprouts well after smoke may do nothing without it, so each pretreatment has its own line on the chart. Dishes that are sown on one day with one pretreatment are added together."
    </p>
    <p>
      <strong>"A batch's change"</strong>
      " is one pretreatment's latest result less its own one before. Of the pretreatments with the batch's best result or its last, the list shows the one whose change is lowest. It has a dash if there's none to compare. A small change may only be luck."
    </p>
    <p>
      <strong>"A result needs {seeds_to_judge} seeds,"</strong>
      " or the batch's usual test if that's smaller, either now or when the test was recorded. One with fewer is listed, but isn't charted or judged."
    </p>
    <p>
      <strong>"Only the best pretreatment puts off the next test,"</strong>
      " and only with enough seeds to judge. Until something has reached {poor_percent}%, any pretreatment will do."
    </p>
    <p><strong>"A batch has to be collected again"</strong>" when any of these is true."</p>
    <ul>
      <li>
        "It's fading. Its latest result is under {fading_percent_of_best}% of an earlier one, and the fall is clear."
      </li>
      <li>
        "It barely sprouts. With every pretreatment that's been tried, its last result is under {poor_percent}%."
      </li>
      <li>"It's running out. It can't spare the seed for {comfortable_test_count} more tests."</li>
    </ul>
  </div>
}

view Falls() {
  <div class="card stack falls">
    <h2>"When a result falls"</h2>
    <p>
      <strong>"A dip may only be bad luck."</strong>
      " Two pinches from one packet seldom sprout alike. So a fall of {decline_points} points or more is only a dip, unless it's clear. A dip halves nothing."
    </p>
    <p>
      <strong>"A check repeats a doubtful test."</strong>
      " After a dip in the batch's best pretreatment, it's due again within {months_to_check} months. Sow enough seeds to judge, with that same pretreatment. A second dip in a row needs no further check."
    </p>
    <p>
      <strong>"A decline halves the interval,"</strong>
      " down to one month. It's a fall that's clear, which means too large to put down to luck. The fewer the seeds, the larger it has to be, and two low results in a row can be added together to show it. Later results are held against the decline and what follows it."
    </p>
    <p>
      <strong>"A decline is lifted"</strong>
      " once two later results in a row are less than {decline_points} points below the one that it fell from, or better. It then no longer halves the interval."
    </p>
  </div>
}

view PretreatmentForm() {
  <form
    on.submit={
      await Server.pretreatments.add(form)
      form.reset()
    }
  >
    <Field
      label="Another pretreatment"
      hint="A different dose or time should have its own name. It can't be renamed later."
      name="name"
      autocomplete="off"
      required
    />
    <footer><button>"Add to the list"</button></footer>
  </form>
}
