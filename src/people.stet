// The district's people.
import error
import json { Json }
import server/http { Request, SignedIn }
import server/verbs { Verbs }
import ./state { database }

pub fn add_routes(edit router: http.Router<Text>) { router.read("GET /me", show_me) }

data PersonReply is Json { id: Text, name: Text }

fn show_me(caller: SignedIn<Text>, request: Request) -> PersonReply {
  database.read(request, state => {
    PersonReply { id: caller.id, name: error.found(state.people.get(caller.id)).name }
  })
}
