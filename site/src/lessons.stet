// The slow examples. In each, the player looks for the speed that gives a certain look.
import ./motion { Disc, Markings, Rate, Speed }
import ./scene { Scene }

pub table Lesson | title: Str             | markings: Markings | rate_a: Rate | rate_b: Rate | top: Speed {
  standstill     | "Make it stand still"  | 1                  | 6            | 7            | 8
  reverse        | "Make it run backward" | 1                  | 8            | 6            | 8
  symmetry       | "Markings look alike"  | 3                  | 9            | 10           | 4
  two_cameras    | "Ask both cameras"     | 1                  | 4            | 5            | 12
}

pub const starting_speed = 1

pub fn Lesson.number(self) -> Int { Int(self) + 1 }

pub fn Lesson.next(self) -> Lesson? { Lesson.all.get(Int(self) + 1) }

pub fn Lesson.scene(self, speed: Speed) -> Scene {
  Scene { disc: Disc { markings: @markings, speed }, rate_a: @rate_a, rate_b: @rate_b }
}

pub fn Lesson.is_solved_by(self, speed: Speed) -> Bool {
  scene = @scene(speed)
  match self {
    :standstill | :symmetry => scene.look(:a) == :still
    :reverse => scene.look(:a) == :backward(1)
    :two_cameras => scene.look(:a) == :forward(1) and scene.look(:b) == :backward(1)
  }
}

pub table Lesson.introduction(self) -> Str {
  :standstill  => "A frosted disc spins above magnets. A camera takes only snapshots of it, and misses all that happens in between."
  :reverse     => "The disc only ever turns forward, which is clockwise. But your eye always takes the shortest way from one snapshot to the next."
  :symmetry    => "Now there are three identical markings. No snapshot can show which of them is which."
  :two_cameras => "Many speeds look the same to one camera. A second camera, at another rate, is fooled by different ones."
}

pub table Lesson.task(self) -> Str {
  :standstill  => "Find the speed at which camera A sees the disc stand still."
  :reverse     => "Make camera A see it creep backward, at −1 marking a second."
  :symmetry    => "Camera A takes 9 snapshots a second. Freeze it with a speed well under 9."
  :two_cameras => "Find the speed at which camera A reads +1 and camera B reads −1."
}

pub table Lesson.moral(self) -> Str {
  :standstill  => "At 6 turns and 6 snapshots a second, the disc makes exactly one turn between snapshots. Every picture is the same."
  :reverse     => "At 7 turns and 8 snapshots a second, it falls just short of a whole turn each time. That looks like a small step back: 7 − 8 = −1."
  :symmetry    => "A third of a turn puts each marking in the next one's place. So count markings, and not turns: 3 turns × 3 markings = 9, one for each snapshot."
  :two_cameras => "Camera A reads +1 at speeds 1, 5 and 9. Camera B reads −1 at 4 and 9. Only 9 explains both, and that's how every puzzle works."
}

// The speed that each moral talks about.
spec fn promised_speed(lesson: Lesson) -> Int {
  match lesson {
    :standstill => 6
    :reverse => 7
    :symmetry => 3
    :two_cameras => 9
  }
}

// Each lesson can be solved, and only by the speed that its moral names.
pub proof fn has_one_solution(lesson: Lesson, speed: Speed) {
  claim starting_speed < promised_speed(lesson) <= lesson.top
  claim if speed <= lesson.top {
    lesson.is_solved_by(speed) == (speed == promised_speed(lesson))
  }
}
