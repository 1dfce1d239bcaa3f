// The page's name, and the buttons that open its dialogs.
import icons { Icon }
import ./offers { Offer }
import ./progress { Progress }

pub view TopBar(house: [Offer], progress: Progress, on.help, on.rooms) {
  solved = house.count(offer => progress.is_solved(offer.id))

  <header class="top">
    <p class="name">
      <img src="./icon.svg" alt="" width="28" height="28"/><span>"Exactly Two Carpets Deep"</span>
    </p>
    <button aria-label="How to play" on.click={on.help()}>
      <Icon name={icons.circle_question_mark}/>
      <span class="wide-only">"How to play"</span>
    </button>
    <button aria-label="Rooms" on.click={on.rooms()}>
      <Icon name={icons.door_open}/>
      <span class="wide-only">"Rooms"</span>
      <small>"{solved}/{house.size}"</small>
    </button>
  </header>
}
