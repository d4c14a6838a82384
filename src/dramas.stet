// The routes for the catalog of dramas.
import json { Json }
import server/http { Created, Reply, Request, Response, SignedIn, Staff }
import server/verbs { Verbs }
import ./state { database, Drama }
import ./terms { Name }

pub fn add_routes(edit router: http.Router<Text>) {
  router.read("GET /dramas", list)
  router.write("POST /dramas", add)
}

data NewDrama is Json { title: Name }
data DramaReply is Json { id: Text, title: Text }

fn add(manager: Staff<Text>, request: Request, new: NewDrama) -> Response {
  database.write(request, manager, (state, tx) => {
    id = tx.new_id()
    state.dramas.insert(id, Drama { title: new.title })
    Created(DramaReply { id, title: new.title }).respond()
  })
}

type PageSize = Int where 1 <= it <= 200
data Wanted is http.Query { from: Text = "", limit: PageSize = 50 }

data DramaPage { dramas: List<DramaReply>, next: Text? }
DramaPage is Json { writes_null = true }

fn list(_: SignedIn<Text>, request: Request, wanted: Wanted) -> DramaPage {
  database.read(request, state => {
    page = state.dramas.all()
      .page(wanted.from, wanted.limit, (id, drama) => { DramaReply { id, title: drama.title } })

    DramaPage { dramas: page.items, next: page.next }
  })
}
