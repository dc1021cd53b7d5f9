// Draws an issue among those that it waits on and those that wait on it.
import icons { Icon }
import viewport
import extra/zoomable { Zoom, Zoomable }
import ../map/layout { Point, Route }
import ../map/scene { Arrow, Card, Scene }
import ../navigation { address_of }
import ../rules/tracker { Id }
import ../workspace
import ./parts { StatusIcon, status_label, title_of }

// The cards are measured in ems, and the em follows the picture's width, so they shrink with it.
const units_per_em = 16.0
const tip_length = 8.0

// In a narrow window, a map that was shrunk to fit couldn't be read, so it opens zoomed in until
// its cards have their full size. The first two follow style.css.
const widest_narrow_window = 992
const narrow_margins = 34
const zoomed_frame_height = 360.0

pub view IssueMap(id: Id) {
  live shown = scene.around(workspace.board, id)
  live scale = if viewport.width > widest_narrow_window {
    1.0
  } else {
    max(1.0, @shown.width / F64(max(viewport.width - narrow_margins, 1)))
  }

  if not @shown.arrows.is_empty() {
    <figure class="map">
      <Picture shown={@shown} id={id} scale={@scale} key="{id} {@scale}"/>
      <figcaption>
        "An arrow points at what has to come first, and is thicker where more people wait. A dashed one leads to a fix."
        if @scale > 1.0 { " Drag the map to see the rest." }
        if @shown.left_out > 0 {
          " {@shown.left_out.with_noun("farther issue is", "farther issues are")} left out."
        }
      </figcaption>
    </figure>
  }
}

view Picture(shown: Scene, id: Id, scale: F64) {
  var zoom = zoom_on(shown, id, scale)
  live most_people = shown.arrows.map(arrow => arrow.people).max() else 0

  <Zoomable
    label="Map of blockers"
    zoom={edit @zoom}
    most={max(8.0, 2.0 * scale)}
    style.--frame-height="{frame_height(shown, scale)}px"
  >
    <div
      class="picture"
      style.width="{shown.width}px"
      style.aspect-ratio="{shown.width / shown.height}"
    >
      // It's drawn at the size that it opens at and then shrunk, so that its lines stay thin.
      <div
        class="scaled"
        style.width="{100.0 * scale}%"
        style.scale="{1.0 / scale}"
        style.font-size="{100.0 * scale * units_per_em / shown.width}cqw"
      >
        <svg viewBox="0 0 {shown.width} {shown.height}" aria-hidden="true">
          for arrow in shown.arrows key "{arrow.waiter} {arrow.blocker}" {
            <Line arrow={arrow} most_people={@most_people}/>
          }
        </svg>
        for card in shown.cards { <IssueCard card={card} is_focus={card.id == id}/> }
      </div>
    </div>
  </Zoomable>
}

fn frame_height(shown: Scene, scale: F64) -> F64 {
  max(shown.height / scale, min(shown.height, zoomed_frame_height))
}

// Puts an issue's card as near to the middle of the frame as the map's edges allow.
fn zoom_on(shown: Scene, id: Id, scale: F64) -> Zoom {
  card = shown.cards.first_where(it => it.id == id) else panic("a map has its own issue")
  Zoom(
    scale,
    middle_for(card.corner.x + layout.box_width / 2.0, shown.width, shown.width / scale),
    middle_for(card.corner.y + layout.box_height / 2.0, shown.height, frame_height(shown, scale)),
  )
}

fn middle_for(wanted: F64, size: F64, frame: F64) -> F64 {
  min(max(wanted, frame / 2.0), size - frame / 2.0) / size
}

view IssueCard(card: Card, is_focus: Bool) {
  <a
    class="node"
    class.folded={not card.duplicates.is_empty()}
    class.over={card.status is :finished | :dropped}
    data-status={card.status}
    data-standing={parts.shown_standing(workspace.board, card.id)}
    aria-current={if is_focus { "true" }}
    href={address_of(card.id)}
    draggable="false"
    data-tip={title_of(workspace.board, card.id)}
    style.left="{card.corner.x / units_per_em}em"
    style.top="{card.corner.y / units_per_em}em"
    style.width="{layout.box_width / units_per_em}em"
    style.height="{layout.box_height / units_per_em}em"
  >
    <span class="head">
      <StatusIcon id={card.id}/>
      <span class="id">{card.id}</span>
      <span class="state" class.sr-only={card.status is :blocked | :missing | :stray}>
        {status_label(workspace.board, card.id)}
      </span>
      if not card.duplicates.is_empty() {
        <span class="duplicates" data-tip="Folded in: {card.duplicates.join(", ")}">
          <Icon name={icons.layers_2}/>
          "{card.duplicates.size}"
          <span class="sr-only">" folded in"</span>
        </span>
      }
      if card.people > 0 {
        <span class="people">
          <Icon name={icons.users}/>"{card.people}"<span class="sr-only">" waiting"</span>
        </span>
      }
    </span>
    <span class="title">{title_of(workspace.board, card.id)}</span>
  </a>
}

view Line(arrow: Arrow, most_people: Int) {
  live thickness = 1.5 + 3.5 * F64(arrow.people) / F64(max(most_people, 1))

  <g
    class="arrow"
    class.fix={arrow.is_fix}
    class.over={arrow.is_over}
    data-ends="{arrow.waiter} {arrow.blocker}"
  >
    <path class="shaft" d={shaft(arrow.route)} stroke-width={@thickness.to_fixed(1)}/>
    <path class="tip" d={tip(arrow.route, 3.0 + @thickness * 0.7)}/>
  </g>
}

// The shaft runs straight through each row, curves between rows, and stops short to leave the tip.
fn shaft(route: Route) -> Text {
  var points = copy route.points
  if route.points_up { points[0].y += tip_length } else { points[points.size - 1].y -= tip_length }

  var path = ""
  for at in 0..points.size by 2 {
    (from, to) = (points[at], points[at + 1])
    middle = (from.y + to.y) / 2.0
    path.add(
      "{if at == 0 { "M" } else { "L" }}{from.x} {from.y}C{from.x} {middle} {to.x} {middle} {to.x} {to.y}"
    )
  }

  path
}

fn tip(route: Route, half_width: F64) -> Text {
  end: Point = route.points[if route.points_up { 0 } else { route.points.size - 1 }]
  base = end.y + if route.points_up { tip_length + 1.0 } else { -tip_length - 1.0 }
  "M{end.x} {end.y}L{end.x - half_width} {base}H{end.x + half_width}Z"
}
