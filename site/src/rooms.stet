// The dialog for choosing a room.
import icons { Icon }
import widgets/dialog { Dialog }
import ./address { link_to }
import ./carpet { bounds }
import ./dye { dye_of }
import ./game { Game }
import ./house
import ./offers { Offer }
import ./ordering { OrderForm }
import ./progress { Progress }
import ./shapes { filled, unit }

pub view Rooms(offers: [Offer], progress: Progress, current: Str, on.close) {
  <Dialog class="rooms dark" aria-label="Rooms" on.close={on.close()}>
    <header>
      <h2>"Rooms"</h2>
      <button class="ghost icon" aria-label="Close" on.click={on.close()}>
        <Icon name={icons.x}/>
      </button>
    </header>
    for chapter in house.chapters {
      <h3>{chapter.title}</h3>
      <div class="doors">
        for offer in offers if chapter.entries.any(entry => entry.id == offer.id) {
          is_solved = progress.is_solved(offer.id)
          <a
            href={link_to(offer.id)}
            aria-label="{offer.name}{if is_solved { ", solved" } else { "" }}"
            aria-current={if offer.id == current { "page" }}
            on.click={on.close()}
          >
            <Thumbnail game={progress.game(offer)}/>
            <span>{offer.name.strip_prefix("The ") else offer.name}</span>
            if is_solved { <span class="solved"><Icon name={icons.check}/></span> }
          </a>
        }
      </div>
    }
    <h3>"Made to measure"</h3>
    <OrderForm on.order={on.close()}/>

    // These come after the form, since there may be hundreds.
    orders = progress.unfinished_orders()
    if not orders.is_empty() {
      <ul class="orders" aria-label="Unfinished orders">
        for order in orders key order.id() {
          <li>
            <a
              href={link_to(order.id())}
              aria-current={if order.id() == current { "page" }}
              on.click={on.close()}
            >
              "{order.name()} · {order.style.label} · {order.scale.label}"
            </a>
          </li>
        }
      </ul>
    }
  </Dialog>
}

// The floor plan, with the top carpet on each square as the player left it.
view Thumbnail(game: Game) {
  box = bounds(game.room.plan.cells())
  (x, y) = (box.left * unit + box.width * unit / 2, box.top * unit + box.height * unit / 2)

  <svg class="thumbnail" viewBox="{x - 300} {y - 250} 600 500" aria-hidden="true">
    for index, square in game.room.plan.squares key index {
      shape = filled([square.cell])
      if game.pile(square.cell).last() is some(carpet) {
        <path class="covered dye-{dye_of(carpet).name}" d={shape}/>
      } else {
        <path class="bare" class.sunken={square.depth > game.room.depth()} d={shape}/>
      }
    }
  </svg>
}
