// Which disks can be used on each night of the forecast. The search asks that millions of times, so
// the trips are read once, here.
import ./site { Site, forecast_nights }

pub type Calendar { usable: List<List<Bool>> }  // by disk, and then by night

pub fn Calendar.new(site: Site) -> Calendar {
  Calendar {
    usable: List.filled_by(site.disks.size, disk => {
      List.filled_by(forecast_nights, night => site.can_use(disk, night))
    }),
  }
}

pub fn Calendar.disk_count(self) -> Size { @usable.size }

pub fn Calendar.can_use(self, disk: Size, night: Int) -> Bool { @usable[disk][night] }
