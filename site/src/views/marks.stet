// The small pictures that stand for quirks and stances.
import icons { Drawing, Icon }
import ../rules/quirks { Quirk }
import ../rules/replies { Stance }

pub view QuirkIcon(quirk: Quirk) {
  <Icon name={drawing_of(quirk)}/>
}

fn drawing_of(quirk: Quirk) -> Drawing {
  match quirk {
    :towels => icons.sunrise
    :pipes => icons.heater
    :gulls => icons.bird
    :wifi => icons.wifi_off
    :pool => icons.waves_ladder
    :lift => icons.arrow_up_down
  }
}

pub view StanceIcon(stance: Stance) {
  match stance {
    :apologize => <Icon name={icons.flower_2}/>
    :deny => <Icon name={icons.hand}/>
    :promise => <Icon name={icons.wrench}/>
    :tradition => <Icon name={icons.crown}/>
  }
}
