// Finds out whether a town that has been resized still has its par. The question is saved with the
// town, so any tab takes it up, whatever it's showing, and a reload doesn't lose it.
import ../rules/layout { Layout }
import ../rules/paper { Move }
import ../rules/search { Headway }
import ../rules/shelf { Answer }
import ./my_towns
import ./searching { Offline, find_solution }

// The layout is bare, so that painting scenery doesn't start the search again.
data Question { id: Text, layout: Layout, par: Int, known: List<Move?> }

fn first_question() -> Question? {
  for id, town in my_towns.shelf.towns {
    // This runs at every edit, so only a town that has been resized has its solution replayed.
    if town.pass is some(pass) and pass.former is not none and town.standing() is :in_doubt(par) {
      return Question { id, layout: town.design.layout.bare(), par, known: pass.solution }
    }
  }

  none
}

live question = first_question()

// This is none while a worker can't be started.
pub var headway: Headway? = Headway {}

task answer_questions {
  restart on @question

  // An answer changes the question, so this goes round again only if there was none.
  @headway = Headway {}
  while @question is some(question) {
    await answer(copy question)
    await sleep(5s)
  }
}

fn answer(take question: Question) {
  Question { id, layout, par, known } = take question
  found = await find_solution(layout, report => @headway = report, known: known) catch Offline(_) {
    @headway = none
    return
  }

  my_towns.post(Answer { id, searched: layout, par, found })
}
