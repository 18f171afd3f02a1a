// The first screen.
import icons { Icon }
import ../../src/account
import ../../src/club
import ./layout { Shell }
import ./opening_form { OpeningForm }

view HomeScreen() at "/" in Shell {
  live me = await Server.account.me()
  live about = await Server.club.about()

  if @about is not none {
    <h1>"Threads"</h1>
  } else if @me.is_owner {
    <OpeningForm/>
  } else {
    <div class="empty">
      <Icon name={icons.door_closed}/>
      <h1>"The forum isn't open yet"</h1>
      <p>"It opens as soon as the club's owner has written the first house rules."</p>
    </div>
  }
}
