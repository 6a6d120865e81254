expect pounds(1200) == "£1,200" and pounds(-300) == "−£300" and pounds(0) == "£0"
