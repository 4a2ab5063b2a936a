// Draws the dialog that's open.
import router
import ../desk
import ./bread_form { BreadForm }
import ./cafe_form { CafeForm }
import ./credit_form { CreditForm }
import ./details_form { DetailsForm }
import ./ending_form { EndingForm }
import ./holiday_form { HolidayForm, ReopenForm }
import ./keep_form { KeepForm }
import ./once_form { OnceForm }
import ./pause_form { PauseForm, ResumeForm }
import ./price_form { PriceForm }
import ./weekly_form { WeeklyForm }
import ./why { Why }

pub view Dialogs() {
  task close_on_leaving {
    restart on router.url
    desk.close()
  }

  if desk.paper is some(paper) {
    match paper {
      :why(cell) => <Why cell={cell}/>
      :once(customer, day) => <OnceForm first_customer={customer} first_day={day}/>
      :weekly(customer) => <WeeklyForm customer={customer}/>
      :pause(customer) => <PauseForm customer={customer}/>
      :resume(customer, days) => <ResumeForm customer={customer} paused={days}/>
      :holiday => <HolidayForm/>
      :reopen(days) => <ReopenForm days={days}/>
      :ending(product) => <EndingForm product={product}/>
      :keep(ending) => <KeepForm ending={ending}/>
      :cafe(id) => <CafeForm id={id}/>
      :bread(id) => <BreadForm id={id}/>
      :price(customer, product, day) => <PriceForm
        customer={customer}
        first_product={product}
        first_day={day}
      />
      :credit(customer) => <CreditForm first_customer={customer}/>
      :details => <DetailsForm/>
    }
  }
}
