# Branching Form Builder

An HTTP service for questionnaires with conditional questions and repeating sections.
