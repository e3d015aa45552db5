// The screens on which a curator enters a batch, and edits one.
import editing { Draft }
import router
import ../../src/batches
import ../../src/records { Details }
import ./layout { Field, Shell }

// A fresh collection starts with what it has in common with the batch that it `replaces`.
view NewBatchScreen(replaces: Text? = none) at "/new-batch" in Shell {
  live start = await Server.batches.new_form(replaces)
  var draft = Draft<Details>.blank().preset((edit new) => {
    new.number.set(@start.number)
    if @start.earlier is some(earlier) {
      new.species.set(earlier.species)
      new.common_name.set(earlier.common_name)
      new.interval_months.set(earlier.interval_months)
      new.test_size.set(earlier.test_size)
      new.reserve.set(earlier.reserve)
    }
  })

  <title>"Enter a batch"</title>
  <header>
    <hgroup>
      <h1>"Enter a batch"</h1>
      if @start.earlier is some(earlier) {
        <p>"This replaces batch {earlier.number}, which is retired when you save."</p>
      }
    </hgroup>
  </header>
  <form
    class="batch-form"
    edits={edit @draft}
    key={replaces}
    on.submit={
      id = await Server.batches.add(form)
      router.push("/batches/{id}")
    }
  >
    <SeedFields details={edit @draft}>
      <Field label="Seeds received" name="received" inputmode="numeric" required/>
    </SeedFields>
    <input type="hidden" name="replaces" value={replaces else ""}/>
    <TestingFields details={edit @draft}/>
    <footer>
      <button class="primary">"Save batch"</button>
      <button type="button" on.click={router.push("/batches")}>"Cancel"</button>
    </footer>
  </form>
}

view EditBatchScreen(id: Text) at "/batches/{id}/edit" in Shell {
  live saved = await Server.batches.details(id)
  var draft = Draft.of(@saved)

  <title>"Edit batch {@saved.number}"</title>
  <header><h1>"Edit batch {@saved.number}"</h1></header>
  <form
    class="batch-form"
    edits={edit @draft}
    key={id}
    on.submit={
      await Server.batches.update(id, form)
      router.push("/batches/{id}")
    }
  >
    <SeedFields details={edit @draft}></SeedFields>
    <TestingFields details={edit @draft}/>
    <footer>
      <button class="primary">"Save changes"</button>
      <button type="button" on.click={router.push("/batches/{id}")}>"Cancel"</button>
    </footer>
  </form>
}

view SeedFields(edit details: Draft<Details>, children: view()) {
  <div class="card stack">
    <h2>"The seed"</h2>
    <div class="fields">
      <Field label="Species" value={edit @details.species} required autofocus/>
      <Field label="Common name" value={edit @details.common_name}/>
      <Field
        label="Batch number"
        hint="As it's written on the packet."
        value={edit @details.number}
        required
      />
      <Field label="Shelf" hint="Where a volunteer will find it." value={edit @details.shelf}/>
      <Field label="Collected on" type="date" value={edit @details.collected_on} required/>
      children()
    </div>
    <div>
      <label>"Notes for volunteers" <textarea value={edit @details.notes}></textarea></label>
    </div>
  </div>
}

view TestingFields(edit details: Draft<Details>) {
  <div class="card stack">
    <h2>"Testing"</h2>
    <div class="fields three">
      <Field
        label="Months between tests"
        hint="Each decline, past or future, halves this."
        inputmode="numeric"
        value={edit @details.interval_months}
        required
      />
      <Field
        label="Seeds in a test"
        hint="The usual number to sow."
        inputmode="numeric"
        value={edit @details.test_size}
        required
      />
      <Field
        label="Reserve"
        hint="Kept for regrowing, and never tested."
        inputmode="numeric"
        value={edit @details.reserve}
        required
      />
    </div>
  </div>
}
