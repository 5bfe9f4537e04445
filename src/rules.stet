// The university's rules for admission.
import ./names { Code, Title }

pub data Rules { university: Title, courses: List<Course> }

pub data Course { code: Code, name: Title }
