// The routes for the station's records, which the manager keeps and every researcher may read.
import json { Json }
import server/http { Request, Response, Staff }
import server/verbs { Verbs }
import ./geometry { Bearing, Meters, Position }
import ./state { database, Name, Tree }

pub fn add_routes(edit router: http.Router<Text>) { router.write("PUT /trees/:name", put_tree) }

data TreeForm is Json { bearing: Bearing, distance: Meters }
data TreeView is Json { name: Text, bearing: Bearing, distance: Meters }

fn tree_view(name: Str, tree: Tree) -> TreeView {
  TreeView { name, bearing: tree.position.bearing, distance: tree.position.distance }
}

fn put_tree(manager: Staff<Text>, request: Request, name: Name, form: TreeForm) -> Response {
  tree = Tree { position: Position { bearing: form.bearing, distance: form.distance } }
  database.write(request, manager, (state, _) => {
    state.trees.put(name, tree)
    http.json_of(200, tree_view(name, tree))
  })
}
