// A weight that's broken down by where it went, as a bar and as figures.
import ../rules/amounts { Milligrams }
import ./figures { kg }

pub type Fate = sold | in_process | water | husk | unexplained | gained

pub data Slice { key fate: Fate, label: Text, weight: Milligrams }

pub view WeightBar(slices: [Slice]) {
  <div class="weight-bar">
    <div class="slices" aria-hidden="true">
      // What was gained is already in the other slices.
      for slice in slices if slice.weight > 0 and slice.fate != :gained {
        <span class="fate-{slice.fate.name}" style.flex-grow={slice.weight}></span>
      }
    </div>
    <dl>
      for slice in slices {
        <div class="fate-{slice.fate.name}"><dt>{slice.label}</dt><dd>{kg(slice.weight)}</dd></div>
      }
    </dl>
  </div>
}
