// The rooms of the campus. A hall is a room that has lectures, and a store is one that has none.
import ./names { Title }

pub const max_rooms = 500

pub data Room { name: Title }
