// The things that have to be cut out to build a ship and its cargo.
import ../rules/ship { Hold, is_hold_of }
import ../rules/stacking { Container }
import ../rules/stow { Stow }
import ./net { Form, Net }
import ./scale { Scale, Solid }
import ./shapes { Area }

pub type Piece = hold(Hold) | lid(Hold) | container(Container)

pub fn pieces_of(stow: Stow) -> List<Piece> {
  claim every box: Container {
    result.count(it => it == :container(box)) == (if stow.boxes.has(box) { 1 } else { 0 })
  }

  claim every hold: Hold {
    result.count(it => it == :hold(hold)) == Int(is_hold_of(stow.bays, hold))
  }

  claim every hold: Hold {
    result.count(it => it == :lid(hold)) == result.count(it => it == :hold(hold))
  }

  var found = List<Piece>()
  holds = ship.holds(stow.bays)
  for done, hold in holds {
    invariant every other: Hold {
      found.count(it => it == :hold(other)) == holds[..done].count(it => it == other)
    }

    found.push(:hold(hold))
    found.push(:lid(hold))
  }

  for done, box in stow.boxes {
    invariant every other: Container {
      found.count(it => it == :container(other)) == stow.boxes[..done].count(it => it == other)
    }

    found.push(:container(box))
  }

  prove every box in stow.boxes { stow.boxes.count(it => it == box) == 1 }
  found
}

pub fn Piece.solid(self, scale: Scale) -> Solid {
  match self {
    :hold(hold) => scale.hold(hold)
    :lid(hold) => scale.lid(hold)
    :container(box) => scale.container(box.length())
  }
}

fn Piece.form(self) -> Form {
  match self {
    :hold(_) => :notched
    :lid(_) => :open
    :container(_) => :closed
  }
}

pub fn Piece.bounds(self, scale: Scale) -> Area { net.bounds(@solid(scale), @form()) }

pub fn Piece.net(self, scale: Scale) -> Net {
  claim result.bounds == @bounds(scale)

  net.unfold(@solid(scale), @form())
}

pub fn Piece.label(self) -> Text {
  match self {
    :hold(hold) => "Hold {hold.name()}"
    :lid(hold) => "Lid {hold.name()}"
    :container(box) => "No. {box.number}"
  }
}
