import ./aim { middle }
import ./relief { finished_top }
import ./room { Room }
import ./shapes { unit }

// The shop's cat only sleeps on a level floor. She takes the square that's nearest the middle.
pub view Cat(room: Room) {
  center = middle(room.plan.cells())
  bed = room.plan.cells().min_by(cell => center.distance(cell)) else return

  <g transform="translate({bed.x * unit + unit / 2} {bed.y * unit + unit / 2 - finished_top(room)})">
    <g class="cat">
      <ellipse class="body" cx="4" cy="0" rx="38" ry="29"/>
      <path class="stripes" d="M4-28q7 8 4 17M18-26q6 8 1 16M31-19q3 8-4 14"/>
      <path class="tail" d="M38 8q2 22-26 21q-12 0-22-2"/>
      <path class="fur" d="M-42-2l-1-22 16 10zM-8-4l-2-22-14 12z"/>
      <path class="pink" d="M-39-8v-10l7 5zM-12-10l-1-9-6 6z"/>
      <ellipse class="fur" cx="-24" cy="3" rx="21" ry="17"/>
      <path class="face" d="M-37 2q4 4 8 0M-20 1q4 4 8 0M-24 10q-2 4-5 2M-24 10q2 4 5 2"/>
      <path class="pink" d="M-27 7h6l-3 3.5z"/>
      <text class="snore" x="-6" y="-30">"z"</text>
      <text class="snore late" x="-6" y="-30">"z"</text>
    </g>
  </g>
}
