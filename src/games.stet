// Starts the game that a problem is for.
import ./explain_game { ExplainGame }
import ./predict_game { PredictGame }
import ./problem { Problem }
import ./session { Game }

// What's done with a game once it's started. A closure won't do, since it couldn't take both types.
pub trait Activity {
  type Outcome
  type Failure
  run<G: Game>(self, take game: G) -> Self.Outcome fails Self.Failure
}

pub fn start<A: Activity>(problem: Problem, activity: A) -> A.Outcome fails A.Failure {
  match problem.kind {
    :explain => activity.run(ExplainGame.new(problem.puzzle))
    :predict => activity.run(PredictGame.new(problem.puzzle))
  }
}
