// The music library's metadata interface. library.py answers the port.
import grants
import ./sections { Section }

// A named staff, or several under one name. Most belong to no string section, and a staff such as
// "Violoncello e Basso" belongs to two.
pub data Staff { name: Text, sections: List<Section> }

pub data Movement { name: Text, staves: List<Staff> }

pub data Unreadable { reason: Text }

// A handle to a folder of scores.
pub foreign type Library

pub port Scores {
  Library.open(folder: grants.Readable) -> Library fails Unreadable

  // `work` names a score file, or a folder that has one for each movement.
  Library.movements(self, work: Str) readonly -> List<Movement> fails Unreadable
}
