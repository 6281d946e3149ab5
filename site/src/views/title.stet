// The first screen, where the player picks a job while the pilot works behind it.
import /site/src/game
import /site/src/rules/jobs { Job }
import /site/src/sharing
import ./best { Best }
import ./kept { KeptJobs }

pub view Title() {
  <section class="title">
    <h1><small>"The"</small>" Dredger’s Recoil"</h1>
    if sharing.is_link_bad {
      <p class="bad-link" role="alert">"That link doesn't hold a job"</p>
    }
    <p class="pitch">
      "Suck sand off the seabed, and throw it to build an island. The spray is also your strongest "
      "engine, so mind where it sends you, and leave yourself a way home before the tide goes out."
    </p>
    <ol class="jobs">
      for job in Job.all { <li><JobButton job={job}/></li> }
    </ol>
    <KeptJobs/>
  </section>
}

view JobButton(job: Job) {
  is_suggested = job == game.logbook.suggestion()

  <button
    class="plain job"
    class.suggested={is_suggested}
    aria-label="Start {job.title}"
    autofocus={is_suggested}
    on.click={game.start(:stock(job))}
  >
    <span class="number">{Int(job) + 1}</span>
    <b>{job.title}</b>
    if game.logbook.best(job) is some(best) { <Best entry={best}/> }
    <small>{job.brief}</small>
  </button>
}
