import ./plan { Step }

// Makes a test's generated values into a plan that begins and copies as a real one must.
pub fn generated_plan(
  begins_with_read: Bool,
  before_copy: [Step],
  after_copy: [Step],
) -> List<Step> {
  first: Step = :each_word([if begins_with_read { :read } else { :harvest }])
  [first] + before_copy + [Step.copy_pages] + after_copy
}
