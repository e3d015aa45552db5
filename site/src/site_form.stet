// Where a batch was collected, which only a curator is shown.
import editing { Draft }
import widgets/toasts
import ../../src/records { Note }
import ../../src/sites

pub view SitePanel(batch_id: Text) {
  live saved = Server.sites.of_batch(batch_id)

  if @saved is some(site) { <SiteForm batch_id={batch_id} site={site}/> }
}

// What's typed isn't kept on the device, which may be one that volunteers share.
view SiteForm(batch_id: Text, site: Note) {
  var draft = Draft.of(site)

  <form
    class="batch-form"
    edits={edit @draft}
    key={batch_id}
    data-never-store=""
    on.submit={
      await Server.sites.update(batch_id, form)
      toasts.show("The site has been saved.", kind: :success)
    }
  >
    <div class="field">
      <label>"Where it was collected" <textarea value={edit @draft}></textarea></label>
      <small class="muted">
        "Only curators can see this. Give enough to find the plants again, and any permit that's needed."
      </small>
    </div>
    <footer><button>"Save site"</button></footer>
  </form>
}
