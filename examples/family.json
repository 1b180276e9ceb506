{
  "title": "Family day",
  "items": [
    {"question": {"id": "has_children", "label": "Are you bringing children?", "type": "yes_no", "required": true}},
    {"question": {"id": "children", "label": "What are their names?", "type": "list", "required": true,
      "show_if": {"test": {"question": "has_children", "is": "yes"}}}},
    {"section": {"id": "child", "label": "About each child", "for_each": "children", "questions": [
      {"id": "age", "label": "How old are they?", "type": "number", "whole": true, "min": 0, "required": true},
      {"id": "school", "label": "Which school do they go to?", "type": "text", "required": true,
        "show_if": {"test": {"question": "age", "is": "number", "min": 5}}}
    ]}},
    {"question": {"id": "games", "label": "Will they join in the games?", "type": "yes_no",
      "show_if": {"test": {"question": "has_children", "is": "yes"}}}},
    {"question": {"id": "lunch", "label": "What would you like for lunch?", "type": "choice",
      "options": [{"id": "soup", "label": "Soup"}, {"id": "salad", "label": "Salad"}]}}
  ]
}
