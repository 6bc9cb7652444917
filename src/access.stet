// Who may do what. Everyone who's signed in may read everything, since they share one crane.
import error
import server/saved_state { Tx }
import ./state { manager_role, Study }

pub fn check_may_act_for(tx: Tx, study: Study) {
  if tx.user_id != study.researcher_id and tx.role < manager_role {
    fail error.forbidden("that's another researcher's study", code: "not_yours")
  }
}
