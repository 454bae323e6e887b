// Who is calling a route.
import server/http
import server/saved_state { Tx }

// A caller who's the business's owner. The library's word for the higher role is "staff", but here
// staff are the others who sign in.
pub type Owner = http.Staff<Text>

// The name of whoever is making this change.
pub fn name_in(tx: Tx) -> Text {
  member = tx.members.get(tx.user_id) else panic("whoever is signed in is a member")
  member.name
}
