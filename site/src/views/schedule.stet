// What she promises for each shipment, and how the school year falls against those dates.
import ../desk
import ../dialogs
import ../rules/calendar { Day, short_date }
import ../rules/plan { Plan }
import ../rules/printer { Shipment }
import ../rules/shipping
import ../rules/timeline { Track, percent }
import ./controls { ReopenButton }
import ./sent_words

pub view Schedule() {
  live why_closed = why_it_stays_closed(desk.plan)

  <ol class="shipments" aria-label="Shipments" tabindex="-1">
    for shipment in Shipment.all {
      <ShipmentCard shipment={shipment} may_reopen={@why_closed is none}/>
    }
  </ol>
  if @why_closed is some(why) { <p class="legend stays-closed">{why}</p> }
  <div class="timeline" class.crowded={timeline.is_crowded(desk.plan)}>
    <div class="markers">
      for shipment in Shipment.all {
        <Marker
          class="shipment-{shipment.name}"
          class.sent={not desk.plan.is_open(shipment)}
          plan={desk.plan}
          label={shipment.label}
          when={desk.plan.deadline(shipment)}
        />
      }
      <Marker plan={desk.plan} label="Books" when={desk.plan.delivery.monday}/>
    </div>
    <ol class="tracks" aria-label="Sections, by the date of their photographs">
      for track in timeline.tracks(desk.plan) key track.section.id {
        <TrackRow plan={desk.plan} track={track}/>
      }
    </ol>
  </div>
  <p class="legend">
    "Each dot is the day of a section's photographs. Its bar runs to the day that its next pages are due. A bar with no dot starts before the chart does."
  </p>
}

// A reopened shipment is counted back from delivery again, which may have moved since it went.
fn why_it_stays_closed(plan: Plan) -> Text? {
  (shipment, reopened) = (try plan.last_sent(), try shipping.after_reopening(plan))
  if shipping.are_in_order(reopened) { return none }
  "To reopen the {shipment.name} shipment, first choose a later delivery week or a quicker binding. It would be due {short_date(reopened.deadline(shipment))}, and has to come after {sent_words.blocker(reopened, :too_early)}."
}

view ShipmentCard(shipment: Shipment, may_reopen: Bool) {
  carried = shipping.load(desk.folded, shipment)
  room = desk.plan.binding.final_room
  is_sent = not desk.plan.is_open(shipment)
  date = short_date(desk.plan.deadline(shipment))

  <li class="shipment shipment-{shipment.name}" class.sent={is_sent}>
    <small>"{shipment.label} shipment"</small>
    <b>
      if is_sent { "Sent {date}" } else { {date} }
    </b>
    <div class="load">
      for signature in carried {
        <span class="shipment-{shipment.name}" class.late={signature.is_late} class.sent={is_sent}>
          "{signature.number}"
        </span>
      }
    </div>
    <small class="count" class.overdue={shipment == :final and carried.size > room}>
      {carried.size.with_noun("signature", "signatures")}
      if shipment == :final { ", limit {room}" }
    </small>
    <div class="action">
      if desk.plan.next_shipment() == shipment {
        <button class="small primary" on.click={dialogs.open_send_list()}>"Send"</button>
      } else if desk.plan.last_sent() == shipment {
        <ReopenButton class="small" disabled={not may_reopen}>"Reopen"</ReopenButton>
      }
    </div>
  </li>
}

view Marker(plan: Plan, label: Str, when: Day, ...div) {
  <div class="marker" style.left="{percent(plan, when).round_to(1)}%" ...>
    <span>"{label} "<b>{short_date(when)}</b></span>
  </div>
}

view TrackRow(plan: Plan, track: Track) {
  photos = percent(plan, track.section.photos_on)
  due = percent(plan, plan.deadline(track.shipment))

  <li
    class="track shipment-{track.shipment.name}"
    class.late={track.is_late()}
    class.sent={track.slack is none}
  >
    <span class="subject">
      <b>{track.section.name}</b><small>" {short_date(track.section.photos_on)}"</small>
    </span>
    <span class="lane">
      <span
        class="bar"
        style.left="{min(photos, due).round_to(1)}%"
        style.width="{(due - photos).abs().round_to(1)}%"
      ></span>
      if photos > 0.0 { <span class="dot" style.left="{photos.round_to(1)}%"></span> }
    </span>
    <small class="slack" class.overdue={track.is_late()}>
      match track.slack {
        some(
          days
        ) => "{days.abs().with_noun("day", "days")} {if days < 0 { "late" } else { "spare" }}"
        none => "Sent"
      }
    </small>
  </li>
}
