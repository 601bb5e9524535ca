// Shorthand that several modules' tests share.
import ./stock { Liters, Site, Tank, Transfer }

// A transfer between the first tanks of two sites.
pub fn oil(from: Site, to: Site, liters: Liters) -> Transfer {
  Transfer { source: Tank { site: from, index: 0 }, target: Tank { site: to, index: 0 }, liters }
}
