import ./speech { Mood, Speech }

// `children` go at the end of the speech bubble.
pub view Seller(speech: Speech, children: view()) {
  <div class="seller {speech.mood.name}">
    <Portrait mood={speech.mood}/>
    <div class="bubble">
      <p role="status">{speech.text}</p>
      children()
    </div>
  </div>
}

table brows(mood: Mood) -> Str {
  :calm    => "M24 33q4-3 9-1M47 32q5-2 9 1"
  :worried => "M24 34l9-4M47 30l9 4"
  :pleased => "M24 31q4-4 9-1M47 30q5-3 9 1"
}

table mouth(mood: Mood) -> Str {
  :calm    => "M35 57q5 4 10 0z"
  :worried => "M40 55a3 3.5 0 1 0 .1 0z"
  :pleased => "M32 55q8 15 16 0z"
}

view Portrait(mood: Mood) {
  <svg class="portrait" viewBox="0 0 80 80" aria-hidden="true">
    <path d="M0 0h80v80h-80z" fill="#40605c"/>
    <path d="M8 80q2-17 24-18h16q22 1 24 18z" fill="#f1e4c8"/>
    <path d="M13 80q2-14 18-17l6 17zM67 80q-2-14-18-17l-6 17z" fill="#8c2430"/>
    // He wears his tape measure round his neck.
    <path d="M30 62l2 18M50 62l-2 18" stroke="#eeb02a" stroke-width="4.5"/>
    <path
      d="M30 62l2 18M50 62l-2 18"
      stroke="#5b3d24"
      stroke-width="2.5"
      stroke-dasharray="0.8 2.4"
    />
    <path d="M19 27a8 10 0 1 0 .1 0zM61 27a8 10 0 1 0 .1 0z" fill="#e9e2d8"/>
    <ellipse cx="40" cy="40" rx="21" ry="26" fill="#dca273"/>
    <path d={brows(mood)} fill="none" stroke="#f5f0e8" stroke-width="3" stroke-linecap="round"/>
    <path
      d="M30 34a6 6 0 1 0 .1 0M50 34a6 6 0 1 0 .1 0M36 39q4-2 8 0"
      fill="none"
      stroke="#4a2c17"
      stroke-width="1.4"
    />
    <path d="M30 38a2 2 0 1 0 .1 0zM50 38a2 2 0 1 0 .1 0z" fill="#2a1810"/>
    <path d={mouth(mood)} fill="#6c141d"/>
    <path
      d="M40 48q-7-2-11 3q-3 3-8 0q3 8 12 5q5-1 7-4q2 3 7 4q9 3 12-5q-5 3-8 0q-4-5-11-3z"
      fill="#f5f0e8"
    />
    <ellipse cx="40" cy="46" rx="4" ry="3.5" fill="#c9835a"/>
  </svg>
}
