// The routes for purposes.
import json { Json }
import server/http { Created, Reply, Request, Response, Staff }
import server/verbs { Verbs }
import ./state { database, Purpose, PurposeName }

pub fn add_routes(edit router: http.Router<Text>) { router.write("POST /purposes", add) }

data NewPurpose is Json { name: PurposeName }
data PurposeReply is Json { id: Text, name: Text }

fn add(treasurer: Staff<Text>, request: Request, new: NewPurpose) -> Response {
  database.write(request, treasurer, (state, tx) => {
    id = state.add_purpose(edit tx, Purpose { name: new.name })
    Created(PurposeReply { id, name: new.name }).respond()
  })
}
