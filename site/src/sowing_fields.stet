// The fields of a Sowing, for the forms that record a test and correct one.
import time
import ./layout { Field }

// What the fields start with. It isn't a Sowing, since a batch may have no seeds to suggest.
pub data Start { seeds: Int, sown_on: time.Date, pretreatment: Text, note: Text = "" }

// `advice` is drawn under the chosen pretreatment, and `children` just before the note.
pub view SowingFields(
  start: Start,
  seeds_hint: Str,
  pretreatments: List<Text>,
  takes_focus: Bool = false,
  advice: view(Text) = view(_) {},
  children: view() = view() {},
) {
  // This doesn't follow `start`, or someone else's test could change a field just before it's sent.
  var first = start
  var chosen = start.pretreatment

  <div class="fields">
    <Field
      label="Seeds sown"
      hint={seeds_hint}
      name="seeds"
      inputmode="numeric"
      value="{@first.seeds}"
      required
      autofocus={takes_focus}
    />
    <Field label="Sown on" name="sown_on" type="date" value="{@first.sown_on}" required/>
  </div>
  <div class="field">
    <label>
      "Pretreatment"
      <select name="pretreatment" value={edit @chosen}>
        for name in pretreatments key name { <option value={name}>{name}</option> }
      </select>
    </label>
    advice(@chosen)
  </div>
  children()
  <Field label="Note" name="note" value={@first.note} autocomplete="off"/>
}
