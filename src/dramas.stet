// The routes for the catalog of dramas.
import json { Json }
import server/http { Created, Reply, Request, Response, Staff }
import server/verbs { Verbs }
import ./state { database, Drama, Title }

pub fn add_routes(edit router: http.Router<Text>) { router.write("POST /dramas", add) }

data NewDrama is Json { title: Title }
data DramaReply is Json { id: Text, title: Text }

fn add(manager: Staff<Text>, request: Request, new: NewDrama) -> Response {
  database.write(request, manager, (state, tx) => {
    id = tx.new_id()
    state.dramas.insert(id, Drama { title: new.title })
    Created(DramaReply { id, title: new.title }).respond()
  })
}
