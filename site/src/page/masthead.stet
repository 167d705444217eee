// The top of the page: the choice of scene, how the colony is doing, and the way to its journeys.
import icons { Icon }
import widgets/menus
import ../colony/scenes { Scene }
import ./journeys { JourneysButton }
import ./session

pub view Masthead() {
  live scene = session.current.scene
  live tally = session.current.tally()

  <header>
    <h1>"Many Legs, One Lunch"</h1>
    <menus.Menu class="scenes" popup_label="Scenes">
      view label() {
        {@scene.title}
        <Icon name={icons.chevron_down}/>
      }
      for choice in Scene.all {
        <menus.RadioItem checked={choice == @scene} on.click={session.start(choice)}>
          {choice.title}
        </menus.RadioItem>
      }
    </menus.Menu>
    <p class="story muted">{@scene.story}</p>
    <ul class="tally">
      <li><b>"{@tally.carrying}"</b> " carrying"</li>
      <li><b>"{@tally.leading}"</b> " leading"</li>
      <li><b>"{@tally.delivered}"</b> " brought home"</li>
    </ul>
    <JourneysButton/>
  </header>
}
