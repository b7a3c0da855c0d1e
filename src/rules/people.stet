// The rules on names and invitations.
import server/members { Members }
import ../roles
import ../state { State }

pub fn only_a_lead_names_others(before: State, after: State, user_id: Text, role: Int) -> Bool {
  after.names.all_changes(before.names, (member_id, _, _) => member_id == user_id)
    or roles.is_lead(role)
}

// This reads every invitation, since disabling or demoting a lead needn't touch any row.
pub fn invitations_are_from_leads(after: State, team: Members) -> Bool {
  after.invitations.all().values().all(invitation => {
    team.get(invitation.sender_id) is some(sender)
      and roles.is_lead(sender.role)
      and not sender.disabled
  })
}
