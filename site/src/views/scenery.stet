// The polder behind the sketch of the station. None of it depends on the worksheet.

pub view Scenery() {
  <rect class="sky" width="620" height="80"/>
  <Windmill/>
  for x in [352, 368, 384, 400] { <ellipse class="distant" cx={x} cy="67" rx="5" ry="13"/> }
  <rect class="soil" y="80" width="620" height="110"/>
  <path class="grass" d="M0 78H488l36 -18H620V83H0z"/>
  <PumpHouse/>
  <rect class="basin-water" x="541" y="42" width="68" height="18"/>
  <path class="basin" d="M540 36V60H610V36"/>
  <text x="612" y="182" text-anchor="end">"Not to scale"</text>
}

view Windmill() {
  <g class="distant" transform="translate(296 42)">
    <path d="M-11 38L-6 0q6 -9 12 0L11 38z"/>
    for angle in [35, 125, 215, 305] { <path d="M-1 0V-30h7V-8H1V0z" transform="rotate({angle})"/> }
  </g>
}

view PumpHouse() {
  <rect class="brick" x="78" y="42" width="108" height="38"/>
  <path class="roof" d="M70 43L92 20H172L194 43z"/>
  for x in [92, 125, 158] { <path class="window" d="M{x} 72V57a7 7 0 0 1 14 0V72z"/> }
}
