// The first screen, which shows each person what they have to do next, or else their result.
import router
import ../../src/account
import ../../src/home { Overview }
import ./layout { Shell }
import ./next_steps { StudentSteps, SupervisorSteps }
import ./round_status { OtherRounds, RoundStatus }
import ./student_result { StudentResultView }
import ./supervisor_result { SupervisorResultView }

view HomeScreen(round: Int? = none) at "/" in Shell {
  live me = await Server.account.me()
  live overview = await Server.home.overview(round)

  task go_to_round {
    if @me.is_coordinator and @me.side is none { router.replace("/round") }
  }

  <main class="flow">
    if @overview is some(overview) {
      <RoundOverview overview={overview}/>
    } else if @me.side is none and not @me.is_coordinator {
      <div class="empty">
        <h1>"You're nearly in"</h1>
        <p>
          "The coordinator has to let you in as a student or a supervisor. This page will change when they have."
        </p>
      </div>
    } else {
      <p class="empty">"The coordinator hasn't opened a round yet."</p>
    }
  </main>
}

view RoundOverview(overview: Overview) {
  <hgroup><h1>{overview.round.schedule.title}</h1><RoundStatus round={overview.round}/></hgroup>
  match overview.standing {
    :choosing(progress) => <StudentSteps progress={progress}/>
    :offering(progress) => <SupervisorSteps progress={progress}/>
    :student_result(result) => <StudentResultView result={result}/>
    :supervisor_result(result) => <SupervisorResultView result={result}/>
    :absent => <p class="empty">"You aren't in this round."</p>
  }
  <OtherRounds rounds={overview.other_rounds}>
    view link(other) {
      <a href="/?round={other.number}">{other.schedule.title}</a>
    }
  </OtherRounds>
}
