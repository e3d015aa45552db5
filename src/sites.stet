// Where each batch was collected. Rare plants get poached, so only curators may know.
import calls { Edit }
import server/backend { Staff }
import server/private_rows { Private }
import ./access
import ./records { Note }
import ./state { State }

export query of_batch(curator: Staff, db: State, id: Text) -> Note {
  access.site_of(db, curator, id)
}

export mutation update(curator: Staff, edit db: State, id: Text, change: Edit<Note>) -> Note {
  // The site isn't copied into anything that a volunteer can read, such as the batch's history.
  claim identical(db, State { ..old db, sites: db.sites })

  site = change.over(access.site_of(db, curator, id))
  db.sites.put(id, Private(access.curators, site))
  site
}
