// The map of the county, on which the player plans a route and picks the next way.
import markup
import extra/zoomable { Zoomable }
import ../prose { way_title }
import ../rules/country { Buyer, Place, Surface, Way }
import ../rules/fields { Countryside, Field }
import ../rules/inns { Inn }
import ../rules/measures { miles, price_a_pound, weight }
import ../rules/trail { Trail }
import ./geography { end_of, midpoint, path_along, path_of, point_of, sign_offset }
import ./ornaments { Ornaments }

// The ways in `open_ways` can be picked, and `chosen` is lit up. The `inns` have their signs out.
pub view CountyMap(
  land: Countryside,
  trail: Trail,
  open_ways: List<Way>,
  chosen: Way?,
  inns: List<Inn>,
  on.choose: Way,
) {
  live flock_at = end_of(trail)

  <section class="county light" aria-label="Map">
    <Zoomable label="Map of the county" most={4.0}>
      <svg
        class="map"
        viewBox="0 0 820 450"
        role="img"
        aria-label="The ways from Sedge End to Aldminster"
      >
        <Ornaments/>
        for field in land.fields() { <Patch field={field}/> }
        <path class="walked" d={path_of(trail)}/>
        for way in Way.all {
          <Route
            way={way}
            is_open={open_ways.has(way)}
            is_chosen={chosen == way}
            on.choose={on.choose(way)}
          />
        }
        for inn in inns { <InnMark inn={inn}/> }
        for place in Place.all { <Marker place={place}/> }
        <g class="pin sliding" style.transform="translate({@flock_at.x}px, {@flock_at.y}px)">
          <path d="M0 0l-9-13a14 14 0 1 1 18 0z"/>
          <path class="emblem" d="M-10-24q5 2 11 0v-7a3 3 0 0 1 5-1l4 2-5 1q5 13-4 13-7 0-9-8z"/>
        </g>
      </svg>
    </Zoomable>
    <Legend has_inns={not inns.is_empty()}/>
  </section>
}

// Clicking a way is only a shortcut. A keyboard chooses by the cards beside the map.
view Route(way: Way, is_open: Bool, is_chosen: Bool, on.choose) {
  live line = path_along(way, way.length())
  live middle = midpoint(way)

  <g
    class="route {way.surface.name} {way.name}"
    role="presentation"
    class.open={is_open}
    class.chosen={is_chosen}
    data-tip={markup.attribute_text("{way_title(way)}, {miles(way.length())}")}
    on.click={if is_open { on.choose() }}
  >
    <path class="halo" d={@line}/>
    <path class="edge" d={@line}/>
    if way.surface == :turnpike { <path class="crown" d={@line}/> }
    <circle cx={@middle.x} cy={@middle.y} r="9"/>
    <text x={@middle.x} y={@middle.y + 4}>"{way.miles}"</text>
  </g>
}

// A field's size shows its acres and its color its heart. Bare earth spreads as it's eaten.
view Patch(field: Field) {
  live middle = midpoint(field.farm.way)
  live width = 34 + field.farm.acres
  live height = 24 + field.farm.acres / 2
  live tip = "{field.farm.title}: {field.heart.name} this year, {weight(field.left())} to glean"

  <g
    class="patch heart-{field.heart.name} {field.farm.name}"
    transform="translate({@middle.x - @width / 2} {@middle.y - @height / 2})"
    data-tip={markup.attribute_text(@tip)}
  >
    <rect class="earth" width={@width} height={@height} rx="3"/>
    <rect class="grain" width={@width * field.left() / field.grain()} height={@height} rx="3"/>
    <path class="furrows" d="M3 {@height / 2}h{@width - 5}" stroke-width={@height - 4}/>
    <text
      x={if field.farm == :parsons_piece { @width } else { @width / 2 }}
      y={if @middle.y > 250 { @height + 13 } else { -5 }}
    >
      {field.farm.title}
      if field.heart != :fair { ", {field.heart.name}" }
    </text>
  </g>
}

view Marker(place: Place) {
  live at = point_of(place)
  live tar = if place.has_tar { ", and has tar" } else { "" }

  <g
    class="place"
    class.buyer-poulterer={place.buyer == :poulterer}
    class.buyer-fair={place.buyer == :fair}
    transform="translate({@at.x} {@at.y})"
    data-tip={markup.attribute_text("{place.title} pays {price_a_pound(place.buyer.rate())}{@tar}")}
  >
    match place.buyer {
      :fair => <path d="M-15 9V-3L0-15v-11l11 4-10 3v4L15-3V9H5L0-1-5 9z"/>
      :poulterer => <path d="M-8 7V-3l8-8 8 8V7z"/>
      else => <circle r="5"/>
    }
    <text y="23">{place.title}</text>
  </g>
}

view InnMark(inn: Inn) {
  live at = point_of(inn.town)
  live offset = sign_offset(inn)

  <g class="inn {inn.name}" transform="translate({@at.x} {@at.y})">
    <path class="bracket" d="M0 0L{@offset.0} {@offset.1}"/>
    <g class="sign" transform="translate({@offset.0} {@offset.1})"><Tankard/></g>
  </g>
}

view Tankard() {
  <circle r="13"/>
  <path d="M-7-7h10v3h5v8h-5v3h-10zM3-2v4h3v-4z"/>
}

view Legend(has_inns: Bool) {
  <ul class="legend">
    for surface in Surface.all {
      <li>
        <svg class="route {surface.name}" viewBox="0 -10 28 20" aria-hidden="true">
          <path class="edge" d="M2 0h24"/>
          if surface == :turnpike { <path class="crown" d="M0 0h28"/> }
        </svg>
        {surface.title}
      </li>
    }
    <li>
      <svg class="place" viewBox="-20 -10 28 20" aria-hidden="true"><circle r="5"/></svg>
      "Village, {price_a_pound(Buyer.higgler.rate())}"
    </li>
    <li>
      <svg class="place" viewBox="-20 -12 28 20" aria-hidden="true">
        <path d="M-8 7V-3l8-8 8 8V7z"/>
      </svg>
      "Town, {price_a_pound(Buyer.poulterer.rate())}, with tar"
    </li>
    if has_inns {
      <li>
        <svg class="sign" viewBox="-24 -14 38 28" aria-hidden="true"><Tankard/></svg>
        "Inn's bargain"
      </li>
    }
    <li>"Numbers are miles"</li>
  </ul>
}
