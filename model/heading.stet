// The `title` and the `description` at a schema's root. They check nothing, so they're kept apart
// from its Document, which is all that a verdict depends on.

pub data Heading { title: Text? = none, description: Text? = none }

pub fn Heading.is_empty(self) -> Bool { @title is none and @description is none }
