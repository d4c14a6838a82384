// The routes for the catalog of dramas.
import json { Json }
import server/http { Created, Reply, Request, Response, SignedIn, Staff }
import server/verbs { Verbs }
import ./state { database, Drama }
import ./terms { Name }
import ./titles { title_key }

pub fn add_routes(edit router: http.Router<Text>) {
  router.read("GET /dramas", list)
  router.write("POST /dramas", add)
}

data NewDrama is Json { title: Name }
data DramaReply is Json { id: Text, title: Text }

// This isn't an `error.Error`, since the message of one of those can't hold an id.
data TitleTaken is Json { error: Text, message: Text }

fn title_taken(id: Str) -> Response {
  message = "the catalog already has this title, as drama {id}"
  http.json(409, json.encode(TitleTaken { error: "title_taken", message }))
}

fn add(manager: Staff<Text>, request: Request, new: NewDrama) -> Response {
  database.write(request, manager, (state, tx) => {
    holders = state.dramas.all_with_key(it => it.title, title_key(new.title)).keys()
    if holders.first() is some(holder) { return title_taken(holder) }

    id = tx.new_id()
    state.dramas.insert(id, Drama { title: new.title })
    Created(DramaReply { id, title: new.title }).respond()
  })
}

type PageSize = Int where 1 <= it <= 200
data Wanted is http.Query { from: Text = "", limit: PageSize = 50 }

data DramaPage { dramas: List<DramaReply>, next: Text? }
DramaPage is Json { writes_null = true }

fn list(_: SignedIn<Text>, request: Request, wanted: Wanted) -> DramaPage {
  database.read(request, state => {
    page = state.dramas.all()
      .page(wanted.from, wanted.limit, (id, drama) => { DramaReply { id, title: drama.title } })

    DramaPage { dramas: page.items, next: page.next }
  })
}
