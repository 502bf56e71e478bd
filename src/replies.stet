// How people and lessons appear in replies.
import json { Json }
import time { Date }
import server/http
import ./state { Lesson, Slot, State }
import ./wall { Time }

// Asks for the page that an earlier reply named as `next`.
pub data Cursor is http.Query { cursor: Text = "" }

pub data Named is Json { id: Text, name: Text }

pub fn named(state: State, id: Str) -> Named { Named { id, name: state.person(id).name } }

pub data LessonReply is Json {
  date: Date,
  teacher: Named,
  period: Int,
  school: Text,
  starts: Time,
  ends: Time,
  class: Text,
  room: Text,
  needs: Text?,
  cover: Named?,
}

pub fn lesson_list(state: State, lessons: [(Slot, Lesson)]) -> List<LessonReply> {
  lessons.map(((slot, lesson)) => LessonReply {
    date: slot.date,
    teacher: named(state, slot.teacher),
    period: slot.period,
    school: lesson.school,
    starts: lesson.bell.starts,
    ends: lesson.bell.ends,
    class: lesson.class,
    room: lesson.room,
    needs: lesson.needs,
    cover: lesson.cover.map(cover => named(state, cover.person)),
  })
}

pub data Lessons is Json { lessons: List<LessonReply> }

// Lists them in order of time.
pub fn lessons(state: State, found: [(Slot, Lesson)]) -> Lessons {
  in_order = found.sorted_by(((slot, lesson)) => (slot.date, lesson.bell.starts.minute))
  Lessons { lessons: lesson_list(state, in_order) }
}
