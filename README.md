# Sponsored tuition bills

An HTTP service on Postgres that divides each course charge among scholarships, employers and the student.
