// The sites, their tanks and the oil that moves between them.

pub type Site = mill | farm | bottler

// Each site has two neighbors, and keeps what it knows about each in an array of two slots.
pub type Slot = Int where 0 <= it < 2

pub table neighbor(site: Site, slot: Slot) -> Site {
  :mill    | 0 => :farm
  :mill    | _ => :bottler
  :farm    | 0 => :mill
  :farm    | _ => :bottler
  :bottler | 0 => :mill
  :bottler | _ => :farm
}

// The other claims read `neighbor`, so this one says that its table is right.
pub proof fn the_other_two_are_neighbors(site: Site) {
  claim every peer: Site {
    (neighbor(site, 0) == peer or neighbor(site, 1) == peer) == (peer != site)
  }
}

pub fn Site.slot_of(self, peer: Site) -> Slot {
  require peer != self
  claim neighbor(self, result) == peer

  if neighbor(self, 0) == peer { 0 } else { 1 }
}

pub type Liters = Int where it >= 0

// A site's tanks are numbered from 0.
pub data Tank { site: Site, index: Size }

pub data Transfer { source: Tank, target: Tank, liters: Liters } where source.site != target.site
