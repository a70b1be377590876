// The revisions that have been published, which everyone in the brigade may read.
import server/backend { User }
import ../share/swap_step { Step }
import ./access
import ./state { State }
import ./numbering

// `page_numbers` has the pages that it changed, added or removed.
pub data Publication {
  key number: Int,
  note: Text,
  publisher: Text,
  published_at: Moment,
  page_numbers: List<Text>,
}

pub data Details { publication: Publication, changes: List<Step> }

export query latest(_: User, db: State) -> Int { db.latest() }

// Gives the newest first.
export query list(user: User, db: State) -> List<Publication> {
  claim if succeeds {
    every it in result { has_saved_name(it, db) }
  }

  db.revisions.all().reversed().keys().map(number => publication(db, user, number))
}

export query details(user: User, db: State, number: Int) -> Details {
  claim succeeds == db.revisions.has(number)
  claim if succeeds {
    state.is_list_between(result.changes, db.issues, number - 1, number)
  }

  claim if succeeds {
    result.publication.number == number and has_saved_name(result.publication, db)
  }

  Details {
    publication: publication(db, user, number),
    changes: db.steps_between(number - 1, number),
  }
}

fn publication(db: State, user: User, number: Int) -> Publication {
  saved = access.revision(db, user, number)
  issued = db.issues.all_with_key(it => it.revision, number).keys()
  Publication {
    number,
    note: saved.note,
    publisher: saved.publisher_name else db.name_of(saved.publisher_id),
    published_at: saved.published_at,
    page_numbers: numbering.filed(issued.map(((page_number, _)) => page_number)),
  }
}

spec fn has_saved_name(shown: Publication, db: State) -> Bool {
  if db.revisions.row(shown.number)?.publisher_name is some(name) {
    shown.publisher == name
  } else {
    true
  }
}
