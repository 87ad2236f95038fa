// The checkboxes for one visit's treatments.
import ../../src/treatments { Listed }

// `visit` names an earlier visit, whose boxes are smaller since there may be three sets of them.
pub view Picker(treatments: [Listed], picked: [Text], visit: Str? = none, on.pick: (Text, Bool)) {
  <div class="picks" class.compact={visit is not none}>
    for treatment in treatments {
      <label class="pick">
        <input
          type="checkbox"
          data-never-store=""
          aria-label={visit.map(it => Text("{treatment.name} at {it}"))}
          checked={picked.has(treatment.id)}
          on.change={on.pick((treatment.id, checked))}
        />
        {treatment.name}
      </label>
    }
  </div>
}

// The ids are kept in order, so that two desks with the same picks make the same request.
pub fn set_picked(edit picked: List<Text>, id: Str, is_picked: Bool) {
  picked.retain(other => other != id)
  if is_picked { picked.push(id) }
  picked.sort()
}
