// Compares the server with a model that's written from the spec, and calls none of its code. The
// model keeps every count that was accepted, and looks the guarantee up in that history.
import json
import server/scenarios { day, power_loss, start, wait }
import ./venue { add_person, coordinator, cutoffs, try_booking, with_server }

type Few = Int where 0 <= it <= 3
type Cutoff = Int where 0 <= it <= 2
type Day = Int where -1 <= it <= 9

// The count is one more than the meals if `is_short`.
data Revision { standard: Few, vegan: Few, is_short: Bool }

fn Revision.count(self) -> Int {
  @standard + @vegan + (if @is_short { 1 } else { 0 })
}

fn Revision.body(self) -> Text {
  meals = json.object().put("standard", @standard).put("vegan", @vegan)
  json.object().put("count", @count()).object("meals", meals).finish()
}

type Step = guests(Revision) | staff(Revision) | move(Cutoff, Day) | next_day | lose_power

const nobody = Revision { standard: 0, vegan: 0, is_short: false }

// Steps happen shortly before the time of day of the cutoffs, so a cutoff on `today` is still
// ahead.
type Model {
  today: Int = 0,
  cutoff_days: [Int; 3] = [0, 1, 2],
  counts_by_day: List<(Int, Int)> = [],
  guests: Revision = nobody,
  staff: Revision = nobody,
}

fn Model.has_passed(self, cutoff: Int) -> Bool { @cutoff_days[cutoff] < @today }

fn Model.guarantee(self) -> Int? {
  if not @has_passed(0) { return none }
  @counts_by_day.last_where(((sent, _)) => sent <= @cutoff_days[0]).map(it => it.1) else 0
}

// Each of these three returns the status that the server should respond with.
fn Model.revise_guests(edit self, new: Revision) -> Int {
  if new.is_short { return 422 }
  if @has_passed(1) and new.count() != @guests.count() { return 409 }
  if @has_passed(2) and new != @guests { return 409 }
  @guests = new
  @counts_by_day.push((@today, new.count()))
  200
}

fn Model.revise_staff(edit self, new: Revision) -> Int {
  if new.is_short { return 422 }
  if @has_passed(2) and new != @staff { return 409 }
  @staff = new
  200
}

fn Model.reschedule(edit self, days: [Int; 3], moved: Cutoff) -> Int {
  if not (days[0] < days[1] < days[2]) { return 400 }
  if days == @cutoff_days { return 200 }
  if @has_passed(moved) { return 409 }
  if days[moved] < @today { return 422 }
  @cutoff_days = days
  200
}

test "the server agrees with the model" (steps: List<Step>) with scenarios {
  set_time_limit(5m)
  with_server(() => {
    (ann, kit) = (add_person("ann", "host"), add_person("kit", "kitchen").client)
    event = "/events/{try_booking(ann.id, cutoffs(0, 1, 2)).text_at("id")}"
    var model = Model {}

    for step in steps {
      match step {
        :guests(new) =>
          expect ann.client.put("{event}/guests", new.body()).status() == model.revise_guests(new)
        :staff(new) =>
          expect coordinator().put("{event}/staff", new.body()).status() == model.revise_staff(new)
        :move(cutoff, to) => {
          var days = copy model.cutoff_days
          days[cutoff] = to
          reply = coordinator().put("{event}/schedule", cutoffs(days[0], days[1], days[2]))
          expect reply.status() == model.reschedule(days, cutoff)
        }
        :next_day => {
          wait(day)
          model.today += 1
        }
        :lose_power => {
          power_loss()
          start([])
        }
      }

      (shown, sheet) = (ann.client.get(event), kit.get("{event}/totals"))
      expect shown.json_at("guarantee") == (model.guarantee().map(count => "{count}") else "null")
      expect shown.int_at("billable_guests") == max(model.guarantee() else 0, model.guests.count())
      expect sheet.int_at("total_meals") == model.guests.count() + model.staff.count()
      expect sheet.int_at("meals.standard") == model.guests.standard + model.staff.standard
      expect sheet.int_at("meals.vegan") == model.guests.vegan + model.staff.vegan
    }
  })
}
