.tally { display: grid; justify-items: center; gap: 4px; color: #cdbba6; font-variant-numeric: tabular-nums }
ul { display: flex; flex-wrap: wrap; justify-content: center; gap: 0 1.6em; margin: 0; padding: 0; list-style: none }
li { margin: 0 }
b { color: #fff4e0 }
.bumpy { color: #ff9585; font-weight: 700 }
p { display: flex; align-items: center; gap: 5px; margin: 0; color: #a8998b; font-size: 0.8rem }

@media (width < 820px), (height < 560px) {
  .tally { gap: 0; font-size: 0.82rem }
  ul { column-gap: 1em }
  p { font-size: 0.68rem }
}
