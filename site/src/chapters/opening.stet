// The title, beside one cam at two speeds.
import ../parts/playback { Playback, shaft }
import ../parts/rig { Rig }
import ../rules/cams { Cam }
import ../rules/machines { Machine }
import ../rules/timing

pub view Opening() {
  // The speeds aren't shown, since the reader will be asked to guess one.
  live cam = Cam { law: :cycloidal, timing: timing.usual.resized(:hold, 110).resized(:fall, 110) }
  live slow = Machine(@cam, 100, 4)
  live fast = Machine(@cam, 640, 4)
  live turning = shaft("opening", 260, first_degree: 112)

  <header id="opening">
    <div class="prose">
      <p class="kicker">"An essay to play with"</p>
      <h1>"When the Follower " <em>"Jumps"</em></h1>
      <p>
        "A cam is a shaped wheel that pushes a spring-loaded rod, the follower. In a packaging machine it lifts a sealing jaw or tucks a flap, once for every pack."
      </p>
      <p>
        "These two have the same smooth outline and the same spring. One of them is hammering itself to pieces. "
        <a href="#laws">"Find out why."</a>
      </p>
    </div>
    <figure class="panel dark">
      <div class="pair">
        <div id="slow"><Rig machine={@slow} step={@turning.step}/><p>"At an easy pace"</p></div>
        <div id="fast">
          <Rig machine={@fast} step={@turning.step}/><p>"With the speed turned up"</p>
        </div>
      </div>
      <Playback turning={@turning}/>
      <figcaption class="caption">
        "Both are slowed down to turn in step, as if under a strobe light."
      </figcaption>
    </figure>
  </header>
}
