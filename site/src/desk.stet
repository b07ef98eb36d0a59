// The page's state. Views read it from here, and change it only through the functions here.
import storage
import ./rules/advice
import ./rules/practice

live practice_room = storage.slot("practice", practice.first_board())

pub live board = @practice_room.value
pub live day = @board.day
pub live steps = advice.steps(@day)
