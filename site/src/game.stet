// The night that's being played.
import ./rules/nights { nights }
import ./rules/voyage { Voyage }

pub var night = 0
pub var voyage = Voyage(nights[0])

pub fn sail_to(night: Int) {
  if night == @night { return }
  @night = night
  @voyage = Voyage(nights[night])
}
