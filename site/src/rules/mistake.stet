// What's wrong with something that the editor entered, in her terms.
pub data Mistake { message: Text }
